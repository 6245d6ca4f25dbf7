<!doctype html>
<html lang="en">
<head>
  <meta charset="utf-8">
  <meta name="viewport" content="width=device-width, initial-scale=1">
  <meta name="description" content="Trim the wing of a maple seed, toss it, and see whether it whirls, flutters or dives.">
  <title>Spinning Seed Wings</title>
  %SCRIPTS%
  %STYLES%
</head>
<body></body>
</html>
