<!doctype html>
<html lang="en">
<head>
  <meta charset="utf-8">
  <meta name="viewport" content="width=device-width, initial-scale=1">
  <title>Eddies of Eddies</title>
  <meta name="description" content="A rotation puzzle on a millpond, where every stroke leaves whirlpools behind.">
  <meta name="theme-color" content="#08181d">
  <link rel="icon" href="/icon.svg">
  %SCRIPTS%
  %STYLES%
</head>
<body></body>
</html>
