<!doctype html>
<html lang="en">
<head>
  <meta charset="utf-8">
  <meta name="viewport" content="width=device-width, initial-scale=1">
  <title>Haircut Card · Tıraş Kartı</title>
  <meta name="description" content="Choose a haircut on a turning head, and show your barber a card in Turkish and English.">
  <link rel="icon" href="/icon.svg">
  %SCRIPTS%
  %STYLES%
</head>
<body></body>
</html>
