<!doctype html>
<html lang="en">
<head>
  <meta charset="utf-8">
  <meta name="viewport" content="width=device-width, initial-scale=1">
  <title>The Crab's Slow Garden</title>
  <meta name="description" content="A yeti crab grows a melody on its arms, eats the ripest notes, and lets the leftovers seed the next verse.">
  <link rel="icon" href="/icon.svg">
  %SCRIPTS%
  %STYLES%
</head>
<body></body>
</html>
