// These tests run the real main on a simulated machine.
import server/scenarios { CommandResult, run_command, write_file }
import ./samples { example_text }

fn with_example(scene: fn()) {
  scenarios.run(main, autostart: false, files: [("crosses.txt", example_text().bytes)], scene)
}

fn printed(text: Str) -> CommandResult { CommandResult { stdout: "{text}\n" } }
fn refused(text: Str) -> CommandResult { CommandResult { exit_code: 1, stderr: "flies: {text}\n" } }

const sibling_cross = """
  chromosome CyO on 2 dominant=Curly lethal
  chromosome UAS on 2
  cross sibs
    virgins 5 stock +; UAS/CyO
    males 3 stock +/Y; +/CyO
  """

test "classes shows each fraction, and what can be selected" with scenarios {
  with_example(() => {
    write_file("crosses.txt", "{sibling_cross}\nkeep 9 carriers: +; UAS/+")
    expect run_command(each("classes", "classes sibs")) == printed("""
      Cross sibs: virgins +; UAS/CyO; +  x  males +/Y; +/CyO; +
      #  genotype         of all  of living  looks               selectable
      1  +; +/CyO; +      1/8     1/6        female, Curly       no, looks like #3
      2  +; +/UAS; +      1/8     1/6        female, no markers  yes, kept as carriers
      3  +; UAS/CyO; +    1/8     1/6        female, Curly       no, looks like #1
      4  +/Y; +/CyO; +    1/8     1/6        male, Curly         no, looks like #6
      5  +/Y; +/UAS; +    1/8     1/6        male, no markers    yes
      6  +/Y; UAS/CyO; +  1/8     1/6        male, Curly         no, looks like #4
      7  +; CyO; +        1/8     dies
      8  +/Y; CyO; +      1/8     dies
      Keep carriers: females that are not Curly
      """)
    expect run_command("classes x") == refused("the scheme has no cross named x")
  })
}

test "a class that can't be selected is refused, with the classes to choose from" with scenarios {
  with_example(() => {
    write_file("crosses.txt", "{sibling_cross}\nkeep 9 k: +; UAS/CyO")
    ran = run_command("classes")
    expect ran.exit_code == 1 and ran.stdout == ""
    expect ran.stderr.lines()[0]
      == "flies: crosses.txt:6: k can't be selected: +; UAS/CyO; + looks the same as +; +/CyO; +"
    expect ran.stderr.lines().size == 10
  })
}

test "a cross may have no living offspring of one sex, or a scheme no file" with scenarios {
  with_example(() => {
    write_file(
      "crosses.txt",
      """
        chromosome a on X lethal
        chromosome b on X lethal
        cross c
        virgins 1 stock a/b
        males 1 stock +/Y
        """,
    )
    expect run_command("classes").stdout.count("dies") == 2

    scenarios.remove_file("crosses.txt")
    expect run_command("classes")
      == refused("this folder has no crosses.txt to describe your crosses")
  })
}
