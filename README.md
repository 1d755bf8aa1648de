# A Fair Sample First

A TCP server that orders a huge spending file's upload as a growing stratified random sample. SPEC.md describes it.
