<!doctype html>
<html lang="en">
<head>
  <meta charset="utf-8">
  <meta name="viewport" content="width=device-width, initial-scale=1">
  <title>The Theater in a Coat</title>
  <meta name="description" content="A puzzle of strings, slack and leverage. Rig a street performer so that four movements act a whole puppet show.">
  <link rel="icon" href="/icon.svg">
  %SCRIPTS%
  %STYLES%
</head>
<body></body>
</html>
