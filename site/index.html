<!doctype html>
<html lang="en">
<head>
  <meta charset="utf-8">
  <meta name="viewport" content="width=device-width, initial-scale=1">
  <meta name="description" content="Paste two phone bills to see what changed, what the next one should be, and what to ask the carrier.">
  <link rel="icon" href="/icon.svg">
  <title>Why This Bill Is Higher</title>
  %SCRIPTS%
  %STYLES%
</head>
<body></body>
</html>
