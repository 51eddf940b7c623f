<!doctype html>
<html lang="en">
<head>
  <meta charset="utf-8">
  <meta name="viewport" content="width=device-width, initial-scale=1">
  <meta name="description" content="Lead a solemn traffic warden between two samba schools, while a safety card records the results as official procedure.">
  <title>In Case of Samba</title>
  %SCRIPTS%
  %STYLES%
</head>
<body></body>
</html>
