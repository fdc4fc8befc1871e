<!doctype html>
<html lang="en">
<head>
  <meta charset="utf-8">
  <meta name="viewport" content="width=device-width, initial-scale=1">
  <meta name="description" content="Roll three snowballs down a thawing hill before the warm wind comes.">
  <title>The Last Snowman</title>
  %SCRIPTS%
  %STYLES%
</head>
<body></body>
</html>
