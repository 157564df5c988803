<!doctype html>
<html lang="en">
<head>
  <meta charset="utf-8">
  <meta name="viewport" content="width=device-width, initial-scale=1">
  <title>The Goose and the Baker</title>
  <meta name="description" content="A chase through village lanes. Deliver five loaves, shut gates behind you, and mind the goose.">
  %SCRIPTS%
  %STYLES%
</head>
<body></body>
</html>
