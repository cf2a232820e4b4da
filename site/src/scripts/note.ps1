function note($Path, $Base64) {
  [IO.File]::WriteAllBytes("$Stick/$Path", [Convert]::FromBase64String($Base64))
}
