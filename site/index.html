<!doctype html>
<html lang="en">
<head>
  <meta charset="utf-8">
  <meta name="viewport" content="width=device-width, initial-scale=1">
  <title>The Staircase of Records</title>
  <meta name="description" content="Raise a club’s records out of a mist of attempts, and find the near champions beneath them.">
  %SCRIPTS%
  %STYLES%
</head>
<body></body>
</html>
