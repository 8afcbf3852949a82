<!doctype html>
<html lang="en">
<head>
  <meta charset="utf-8">
  <meta name="viewport" content="width=device-width, initial-scale=1">
  <title>Which Crab Started It</title>
  <meta name="description" content="Watch a colony of waving yeti crabs, and find the one that all the others are copying.">
  %SCRIPTS%
  %STYLES%
</head>
<body></body>
</html>
