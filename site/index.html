<!doctype html>
<html lang="en">
<head>
  <meta charset="utf-8">
  <meta name="viewport" content="width=device-width, initial-scale=1">
  <title>Odd Day Lunch Counts</title>
  <meta name="description" content="Turns field trips and schedule changes into pans to cook and coolers to pack.">
  %SCRIPTS%
  %STYLES%
</head>
<body></body>
</html>
