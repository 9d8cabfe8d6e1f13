# Extra Parity on Request

A UDP server that receives timber survey files from weak radios. SPEC.md says what it's for.
