<!doctype html>
<html lang="en">
<head>
  <meta charset="utf-8">
  <meta name="viewport" content="width=device-width, initial-scale=1">
  <title>Goal Kicking Diary</title>
  <meta name="description" content="A log of shots at goal that learns each kicker's range, spread and drift.">
  <link rel="icon" href="/ball.svg">
  %SCRIPTS%
  %STYLES%
</head>
<body></body>
</html>
