<!doctype html>
<html lang="en" class="dark">
<head>
  <meta charset="utf-8">
  <meta name="viewport" content="width=device-width, initial-scale=1">
  <title>Keyboard Event Piano Roll</title>
  <meta name="description" content="Draws a log of key, focus and text events as held bars, to find stuck modifiers and shortcuts that cut into a composition.">
  %SCRIPTS%
  %STYLES%
</head>
<body></body>
</html>
