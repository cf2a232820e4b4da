# Brings one stick up to date. Run it in the library's folder, and give it the stick's folder.
param([Parameter(Mandatory = $true)][string]$Stick)
$ErrorActionPreference = 'Stop'

$Library = (Get-Location).ProviderPath.TrimEnd('\')
$Stick = (Resolve-Path -LiteralPath $Stick).ProviderPath.TrimEnd('\')
if ($Stick -eq $Library) { throw "Run this in the library's folder, and give it the stick's." }

function need($Path) {
  if (-not [IO.File]::Exists("$Library/$Path")) { throw "Nothing was changed, since this folder has no file $Path" }
}
function spare($Path, $Stranger) {
  if ([IO.File]::Exists("$Stick/$Stranger")) { throw "Nothing was changed, since this stick takes $Path for the stranger $Stranger. Give the page its real format." }
}

# The library has every listed file, so a folder that lacks one isn't the library.
$IsClear = $false
$Missing = ''
function clue($Path) {
  if ($IsClear) { return }
  $script:IsClear = [IO.File]::Exists("$Library/$Path") -and -not [IO.File]::Exists("$Stick/$Path")
}
function own($Path) {
  if (-not [IO.File]::Exists("$Stick/$Path")) { $script:Missing = $Path }
}
function ask_if_in_doubt($Name) {
  if ($IsClear -and -not $Missing) { return }
  if (-not $IsClear) { Write-Host "The files can't show which of these folders is the library." }
  if ($Missing) { Write-Host "The folder that you gave lacks $Missing, so it may be the wrong stick." }
  Write-Host "This script is for the stick $Name."
  Write-Host "  Taken for the library, and only read: $Library"
  Write-Host "  Taken for the stick, and would be changed: $Stick"
  $Answer = Read-Host 'Type yes to go on'
  if ("$Answer" -cne 'yes') { throw 'Nothing was changed.' }
}

function drop($Path) {
  if ([IO.File]::Exists("$Stick/$Path")) { Remove-Item -LiteralPath "$Stick/$Path" -Force }
}
function prune($Path) {
  try { [IO.Directory]::Delete("$Stick/$Path") } catch {}
}
function put($Path) {
  [void][IO.Directory]::CreateDirectory([IO.Path]::GetDirectoryName("$Stick/$Path"))
  [IO.File]::Copy("$Library/$Path", "$Stick/$Path")
}
