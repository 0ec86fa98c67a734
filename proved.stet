// Stet proves a library from the file that has this name, together with the modules that it
// imports. These two call the package as its users might, and the users can't import them.

import ./proofs/callers/any_number
import ./proofs/callers/stand_ins
