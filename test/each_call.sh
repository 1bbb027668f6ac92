#!/bin/sh
# Proves and releases a program for each of the package's calls, and then one that makes them all.
# A caller proves again the lemmas that its calls rely on, and that can fail where the package's own
# proof passes.
set -eu

package=$PWD
project=$(mktemp -d)
trap 'rm -rf "$project"' EXIT
cd "$project"

stet new . tool empty
stet add "$package" logic/quantifiers

cat > calls.txt <<'END'
prenex(quantifiers.atom("p")).formula
miniscope(quantifiers.atom("p")).formula
skolemize(quantifiers.atom("p")).formula
skolemize_all([quantifiers.atom("p")])[0].formula
expand(quantifiers.atom("p"), Map()).formula
expand_listed(quantifiers.atom("p"), Map()).formula
smt_script([quantifiers.atom("p")]).declarations[0].name
names_in(quantifiers.atom("p"))[0]
parse("p")
term("p")
atom("p")
equal(quantifiers.term("p"), quantifiers.term("p"))
all_of([quantifiers.atom("p")])
any_of([quantifiers.atom("p")])
for_all("x", "", quantifiers.atom("p"))
exists("x", "", quantifiers.atom("p"))
END

# A call that's added to the package has to be added above.
sed -n 's/^pub fn \([a-z_]*\)(.*/\1/p' "$package/quantifiers.stet" | sort > offered.txt
cut -d '(' -f 1 calls.txt | sort | diff offered.txt -

# Releases a program that prints the result of each call on standard input.
release() {
  {
    printf 'import logic/quantifiers\n\nfn main() {\n'
    sed 's/.*/  Console.print("{quantifiers.&}")/'
    echo '}'
  } > src/main.stet

  rm -rf out proofs
  stet prove
  stet release
  out/main | grep -q p
}

while read -r call; do
  echo "$call" | release
done < calls.txt

release < calls.txt
