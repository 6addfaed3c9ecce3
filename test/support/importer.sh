# Sets up projects that import this package. A script reads this from the package's own folder.

package=$PWD
work=$(mktemp -d)
trap 'rm -r "$work"' EXIT

# Moves to a new project, and adds the folder $1 to it as the package $2. Whoever does that mustn't
# be shown an error or an unproved guard.
enter_importer_of() {
  cd "$(mktemp -d "$work/project.XXXXXX")"
  mkdir src
  cp "$package/package.stet" .
  stet add "$1" "$2" > "$work/report" 2>&1 || { cat "$work/report"; exit 1; }
  if grep -E 'error:|unproved' "$work/report"; then exit 1; fi
}
