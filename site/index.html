<!doctype html>
<html lang="en">
<head>
  <meta charset="utf-8">
  <meta name="viewport" content="width=device-width, initial-scale=1">
  <title>The Next Slam Poem</title>
  <meta name="description" content="A backstage finder for a poetry slam team's next poem.">
  <meta name="color-scheme" content="dark">
  <link rel="icon" href="icon.svg">
  %SCRIPTS%
  %STYLES%
</head>
<body></body>
</html>
