Folders that were burned in format 1 of `covered`, one for each sampling, each beside its original.
They stand for the ones on users' shelves, so **never burn them again**. If one stops restoring, the
program has broken its format. A new format needs a new signature, and new folders beside these.

Between them they have overlapping marks, odd sizes, an edge past column 255, a FRAME line with a
tag, blocks in all nine modes, and Rice codes that are longer than 32 bits.
