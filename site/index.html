<!doctype html>
<html lang="en">
<head>
  <meta charset="utf-8">
  <meta name="viewport" content="width=device-width, initial-scale=1">
  <title>One I Made Earlier</title>
  <meta name="description" content="Produce a cooking show on a tight budget. Fit a six-hour pie into twelve minutes.">
  %SCRIPTS%
  %STYLES%
</head>
<body></body>
</html>
