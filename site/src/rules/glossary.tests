test "the author's answers come before the usual meanings" {
  var glossary = Glossary {}
  expect glossary.processor("64") == Processor.x64 and glossary.system("kylin") is none
  glossary.processors["64"] = :arm64
  glossary.systems["kylin"] = :linux
  expect glossary.processor("64") == Processor.arm64 and glossary.system("kylin") == System.linux
}

test "a strange word is a test until it's vouched for, and a beta always is" {
  expect Glossary {}.stage("hotfix") == :development
  vouched = Glossary { stable_words: ["hotfix", "beta"] }
  expect vouched.stage("hotfix") == :stable and vouched.stage("beta") == :beta
}

// Projects use a bare "arm" for both widths, so the author has to be asked.
expect usual_processor("arm") is none
