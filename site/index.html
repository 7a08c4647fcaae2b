<!doctype html>
<html lang="en">
<head>
  <meta charset="utf-8">
  <meta name="viewport" content="width=device-width, initial-scale=1">
  <title>Hindsight, a debugger that rewinds</title>
  <meta name="description" content="Run a tiny program forward and backward, and click any value to see where it came from.">
  %SCRIPTS%
  %STYLES%
</head>
<body></body>
</html>
