input { width: auto }
