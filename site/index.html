<!doctype html>
<html lang="en">
<head>
  <meta charset="utf-8">
  <meta name="viewport" content="width=device-width, initial-scale=1">
  <title>Can This Repair Wait</title>
  <meta name="description" content="Fix or defer an observatory’s defects, and see when harmless deferrals combine to leave a vital function with no backup.">
  <link rel="icon" href="icon.svg">
  %SCRIPTS%
  %STYLES%
</head>
<body></body>
</html>
