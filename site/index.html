<!doctype html>
<html lang="en">
<head>
  <meta charset="utf-8">
  <meta name="viewport" content="width=device-width, initial-scale=1">
  <title>Feathers in Amber</title>
  <meta name="description" content="Remember the tilt of one feather after another, and find out whether each answer leans toward the feather before it.">
  %SCRIPTS%
  %STYLES%
</head>
<body></body>
</html>
