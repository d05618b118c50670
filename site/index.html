<!doctype html>
<html lang="en" class="dark">
<head>
  <meta charset="utf-8">
  <meta name="viewport" content="width=device-width, initial-scale=1">
  <title>Bounce a Snowflake</title>
  <meta name="description" content="Shoot a speck of frost around an icy outline, and grow a snowflake from a few bank shots.">
  <meta name="theme-color" content="#07122b">
  <link rel="icon" href="/icon.svg">
  %SCRIPTS%
  %STYLES%
</head>
<body></body>
</html>
