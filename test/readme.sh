# What the README's scripts share. They source this from the package's folder.

package=$PWD

fail() {
  echo "$1" >&2
  cat output >&2
  exit 1
}

# Prints the code block that follows `<!-- example: NAME -->` in README.md, and fails if there's none.
example() {
  awk -v marker="<!-- example: $1 -->" '
    $0 == marker { is_found = 1; next }
    is_found && /^```/ { if (is_inside) exit; is_inside = 1; next }
    is_inside { print }
    END { if (!is_inside) { print "README.md has no " marker >"/dev/stderr"; exit 1 } }
  ' "$package/README.md"
}

# Follows README.md to make a project with the daily job, in a temporary folder, and goes there.
enter_new_project() {
  folder=$(mktemp -d)
  trap 'rm -rf "$folder"' EXIT
  cd "$folder"
  example setup >setup.sh
  sed 's|PATH/TO/recall|"$package"|' setup.sh >commands.sh
  . ./commands.sh

  example job-limits >"$folder/limits"
  sed "/^  may run nothing\$/r $folder/limits" package.stet >"$folder/package.stet"
  mv "$folder/package.stet" package.stet
  example job >src/main.stet
}
