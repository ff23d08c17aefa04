<!doctype html>
<html lang="en">
<head>
  <meta charset="utf-8">
  <meta name="viewport" content="width=device-width, initial-scale=1">
  <title>Attic in the Rain</title>
  <meta name="description" content="Catch the leaks in a dark attic by ear, and turn a storm into percussion.">
  %SCRIPTS%
  %STYLES%
</head>
<body></body>
</html>
