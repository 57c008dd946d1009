// Keeps README.md's examples the same as the programs in this folder.
const page: Str = embed "../README.md"

// The page starts at a program's first import, and writes that as a user would.
pub fn shows(source: Str, output: Str) -> Bool {
  code = source.cut_text("import beacon").1 else panic("the example has no import")
  page.contains("```stet\nimport boats/beacon{code}```\n\nIt prints:\n\n```\n{output}```")
}
