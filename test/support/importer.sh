# A script sources this from the package's folder. It moves to a new project that has added the
# package, as a user's would, and removes that project when the script ends.
package=$PWD
project=$(mktemp -d)
trap 'rm -rf "$project"' EXIT
cd "$project"
stet new . tool empty
stet add "$package" local/pqtree

# Releases the program on standard input, with no proofs left over from the one before.
release() {
  cat > src/main.stet
  rm -rf "$project/proofs"
  stet release || { cat src/main.stet; exit 1; }
}
