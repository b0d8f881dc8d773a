// The revision that's open, which is saved in the browser.
import storage
import ./rules/example
import ./rules/taxa

live saved = storage.slot("revision", example.lanternworts(), area: :unsent)

pub live revision = @saved.value
pub live genera = taxa.genera(@revision)
pub live species = taxa.species(@revision)
