
6§nAήm[©λ^)ψε―διΐ‘ƒ΄Β³@ρ'=ΔI΅ϋ