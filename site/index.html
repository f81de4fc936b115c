<!doctype html>
<html lang="en">
<head>
  <meta charset="utf-8">
  <meta name="viewport" content="width=device-width, initial-scale=1">
  <title>Fabric Shade Bands</title>
  <meta name="description" content="Sort fabric rolls into shade bands, and see which garment orders each can fill.">
  <link rel="icon" href="/favicon.svg">
  %SCRIPTS%
  %STYLES%
</head>
<body></body>
</html>
