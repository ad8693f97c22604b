<!doctype html>
<html lang="en">
<head>
  <meta charset="utf-8">
  <meta name="viewport" content="width=device-width, initial-scale=1">
  <title>How Much More Text</title>
  <meta name="description" content="Estimate how many new word forms more transcribed speech would turn up, and what a coverage goal would cost.">
  %SCRIPTS%
  %STYLES%
</head>
<body></body>
</html>
