<!doctype html>
<html lang="en">
<head>
  <meta charset="utf-8">
  <meta name="viewport" content="width=device-width, initial-scale=1">
  <title>Hang the Score</title>
  <meta name="description" content="Learn to count a curling end and post it on the club scoreboard.">
  <link rel="icon" href="/stone.svg">
  %SCRIPTS%
  %STYLES%
</head>
<body></body>
</html>
