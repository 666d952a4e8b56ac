// The inputs of a stage that may read several, such as a bundler.

import ./tokens { Token }

// Its positions count from its own start. The name is only for findings, and needn't be unique.
pub data Input { name: Text, text: Text, tokens: List<Token> }
