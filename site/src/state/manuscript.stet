// The article that's being previewed.
import storage
import ../rules/article

const sample: Str = embed "sample.md"

live saved = storage.slot<Text>("article", sample)

pub live source = @saved.value
pub live blocks = article.parse(@source)
