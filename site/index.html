<!doctype html>
<html lang="en">
<head>
  <meta charset="utf-8">
  <meta name="viewport" content="width=device-width, initial-scale=1">
  <title>How to Start This Proof</title>
  <meta name="description" content="Take a claim apart, and get an outline of its proof: what to assume, what to choose and what remains to show.">
  %SCRIPTS%
  %STYLES%
</head>
<body></body>
</html>
