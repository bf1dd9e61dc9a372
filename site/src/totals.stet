import ./rules/plan { Plan }
import ./rules/school

// The whole school as one sum, which she can check at a glance.
pub view Totals(plan: Plan) {
  <p class="totals" role="status">
    <span class="hot"><b>"{plan.hot()}"</b> " hot"</span>
    " + "
    <span class="sack"><b>"{plan.sacks()}"</b> " sack"</span>
    " + "
    <span class="no-meal"><b>"{plan.no_meal()}"</b> " no meal"</span>
    " = "
    <span><b>"{school.enrollment}"</b> " children"</span>
  </p>
}
