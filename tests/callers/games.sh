# Helpers for the scripts that try the package as a game would. They start in the project's top.

package=$PWD
scratch=$(mktemp -d)
trap 'rm -rf "$scratch"' EXIT

stet new "$scratch/empty" tool empty >/dev/null
(cd "$scratch/empty" && stet add "$package" studio/orbits) >"$scratch/added" 2>&1 ||
  { cat "$scratch/added"; exit 1; }

# A game imports the package by the name that it was added under.
as_game() { sed 's|^import orbits|import studio/orbits|'; }

# in_new_game TITLE COMMAND...: runs the command in a new game, whose src/main.stet is the input.
# Stet remembers what it proved in a folder, and that can help a later proof, so none is used twice.
in_new_game() (
  title=$1
  shift
  game=$(mktemp -d "$scratch/game.XXXXXX")
  cp -R "$scratch/empty/." "$game"
  cd "$game"
  as_game >src/main.stet
  "$@" >"$game.log" 2>&1 && exit
  echo "FAILED: $title" | cat - "$game.log" | tee -a "$scratch/failures"
  exit 1
)

# Waits for the games that were started with &, and fails if any game has.
all_passed() { wait; [ ! -e "$scratch/failures" ]; }

# own_claim NAME: prints the imports of own_claims.stet, and its example of that name.
own_claim() { sed -n -E "/^import/p; /^pub (proof )?fn $1\(/,/^}/p" tests/callers/own_claims.stet; }

# release_prints LINE...: releases the game, and checks that it prints just these lines.
release_prints() {
  stet release && out/main >printed && printf '%s\n' "$@" | diff - printed
}
