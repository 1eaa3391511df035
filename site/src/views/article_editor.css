.editor { grid-template-rows: auto minmax(8rem, 1fr) auto; height: 100% }

textarea { max-height: none; field-sizing: fixed; resize: none; line-height: 1.6 }
