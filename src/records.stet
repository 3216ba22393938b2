// What the diggers write down.
import ./finds { Find }

// Layers are numbered from 1, just under the turf.
pub data Record { find: Find, layer: Int }
