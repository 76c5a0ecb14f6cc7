<!doctype html>
<html lang="en">
<head>
  <meta charset="utf-8">
  <meta name="viewport" content="width=device-width, initial-scale=1">
  <title>Except the Sixth Time</title>
  <meta name="description" content="A one-bar sequencer whose hits carry conditions, and a map of the long piece that they imply.">
  %SCRIPTS%
  %STYLES%
</head>
<body></body>
</html>
