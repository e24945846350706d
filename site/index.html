<!doctype html>
<html lang="en">
<head>
  <meta charset="utf-8">
  <meta name="viewport" content="width=device-width, initial-scale=1">
  <title>Umbrellas All the Way Down</title>
  <meta name="description" content="Bend one rib, unfold it into copies of itself, and keep the whole street dry.">
  %SCRIPTS%
  %STYLES%
</head>
<body></body>
</html>
