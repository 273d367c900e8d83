expect name("In [9]: ") == name("In [10]: ")
expect name("12:59:59 db>") == name("1:00:00 db> ")
expect name("node12> ") != name("node13> ")
expect name("db> ") != name("db# ")

expect is_unmistakable("db> ")
expect not is_unmistakable("Total: ")
expect not is_unmistakable("<td>")
expect is_unmistakable("router(config)#")
expect not is_unmistakable("Copying #")

test match_start {
  "$ done", "$ "            => :ends_at(2)
  "$5.00", "$ "             => :differs
  "In [10]: hi", "In [9]: " => :ends_at(9)
  "In [1", "In [9]: "       => :too_short
  "In []: ", "In [9]: "     => :differs
  "node2> hi", "node1> "    => :differs
}
