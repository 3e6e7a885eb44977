# For scripts that start in this project's folder.
package=$PWD
outside=$(mktemp -d)
trap 'rm -rf "$outside"' EXIT
released=$outside/app/out/app

# Releases the program on standard input as $released, in a new project outside this one.
release_outside() (
  cd "$outside"
  cat > main.stet
  rm -rf app
  stet new app tool empty
  cd app
  stet add "$package" polling/freshness
  mv ../main.stet src/main.stet
  stet check --fix
  stet release -o out/app
)
