<!doctype html>
<html lang="en">
<head>
  <meta charset="utf-8">
  <meta name="viewport" content="width=device-width, initial-scale=1">
  <title>Everyone Missed the Milk</title>
  <meta name="description" content="Scrub through one New Year morning in a Sri Lankan village, where every pot of milk boils over just as its family looks away.">
  <link rel="icon" href="icon.svg">
  %SCRIPTS%
  %STYLES%
</head>
<body></body>
</html>
