#!/bin/sh
# Releases a program that imports the package and gives it types of its own. That proves many of the
# package's claims again, so a proof that only just passes here could refuse every user's release.
set -eu

. test/importer_programs.sh
. test/new_importer.sh

cat > src/main.stet <<'END'
import me/matched { Graph }

data Site { file: Text, line: Int }
type Value = secret | local(Text)

fn main() {
  site = Site { file: "a", line: 1 }
  var graph = Graph<Value, Site>.new()
  graph.add_node(:secret)
  graph.add_open(:secret, :local("in"), site)
  graph.add_plain(:local("in"), :local("out"))
  graph.add_close(:local("out"), :local("key"), site)
  graph.add_close(:local("out"), :local("log"), Site { ..site, line: 2 })
  graph.add_open(:local("key"), :local("set"), site)
  graph.add_jump(:local("set"), :local("cache"))

  summaries = graph.summarize()
  leaks = summaries.reaches(:secret, :local("log"))
  is_needed = summaries.backward_slice([:local("key")]).has(:secret)
  slice = summaries.forward_slice([:secret], :unfinished)
  witness = slice.witness(:local("key")) else panic("no witness")
  Console.print("{leaks} {is_needed} {slice.nodes().size} {witness.edges().size}")
  is_cached = summaries.reaches(:secret, :local("cache"))
  is_direct = summaries.reaches(:secret, :local("cache"), jumps: :left_out)
  is_near = summaries.reaches(:secret, :local("cache"), jumps: :at_most(1))
  Console.print("{is_cached} {is_direct} {is_near}")
}
END

stet release
test "$(out/main)" = "false true 6 3
true false true"

# A negative limit doesn't compile.
sed 's/:at_most(1)/:at_most(-1)/' src/main.stet > negative && mv negative src/main.stet
if stet check > refusal 2>&1; then exit 1; fi
grep JumpLimit refusal

# README.md's first example prints what its comments say.
write_readme_example
stet release
test "$(out/main)" = "true
false
a calls, in, out, a resumes
a calls -> in (open 1)
in -> out
out -> a resumes (close 1)"
