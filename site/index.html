<!doctype html>
<html lang="en">
<head>
  <meta charset="utf-8">
  <meta name="viewport" content="width=device-width, initial-scale=1">
  <title>Snow in the Dormitory</title>
  <meta name="description" content="Shut doors, hang ribbons and work out who has left a window open to the blizzard.">
  <meta name="theme-color" content="#0d1226">
  <link rel="icon" href="/snowflake.svg">
  %SCRIPTS%
  %STYLES%
</head>
<body></body>
</html>
