# Brings one stick up to date. Run it in the library's folder, and give it the stick's folder.
param([Parameter(Mandatory = $true)][string]$Stick)
$ErrorActionPreference = 'Stop'

$Library = (Get-Location).ProviderPath.TrimEnd('\')
$Stick = (Resolve-Path -LiteralPath $Stick).ProviderPath.TrimEnd('\')
if ($Stick -eq $Library) { throw "Run this in the library's folder, and give it the stick's." }

function need($Path) {
  if (-not [IO.File]::Exists("$Library/$Path")) { throw "Nothing was changed, since this folder has no file $Path" }
}
function drop($Path) {
  if ([IO.File]::Exists("$Stick/$Path")) { Remove-Item -LiteralPath "$Stick/$Path" -Force }
}
function prune($Path) {
  try { [IO.Directory]::Delete("$Stick/$Path") } catch {}
}
function put($Path) {
  [void][IO.Directory]::CreateDirectory([IO.Path]::GetDirectoryName("$Stick/$Path"))
  [IO.File]::Copy("$Library/$Path", "$Stick/$Path")
}
