<!doctype html>
<html lang="en">
<head>
  <meta charset="utf-8">
  <meta name="viewport" content="width=device-width, initial-scale=1">
  <meta name="description" content="Book the mixer, the bench and the oven before your rival does, then watch the morning play out.">
  <link rel="icon" href="/loaf.svg">
  <title>Two Bakers, One Oven</title>
  %SCRIPTS%
  %STYLES%
</head>
<body></body>
</html>
