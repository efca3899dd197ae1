YUV4MPEG2 W21 H13 F24000:1001 Ip A32:27 C420 XNOTE=kept
FRAME
wwZZZZZZZZZZZZZZZZZZwwZZZZZZZZZZZZZZZZZZwwZZZZZZZZZZZZZZZZZZwwZZZZZZZZZZZZZZZZZZwwZZwwΝΝZZXXΝΝΝΝZZXXΝΝΝZZXXΝΝZZXXΝΝΝZZXXΝΝΝZZXXΝΝΝΝΝZZXXZZΐmZZZZZZZZZΐmZZZZZZZZZΐ€€€€€€€€€ZjR€€$€€$€€ZjR€€€€€$€€ZjR€€$€€$€€Zj€€€€€€€€€ZYmZZZZZZZZZYmZZZZZZZZZY€€€€€€€€€Zί€€“€€“€€Zί€€€€€“€€Zί€€“€€“€€Zί€€€€€€€€€ZFRAME Ip
[\Z\[7Uw2A[[Z[\[ZZ\[[Z[\Z[)Uw2BZ\Z\[\\[[Z[\[ZZ[)Uw2C‚[\Z\\\\\ZZ[[ZZ\)Uw2BZZ\[\\ZZZ[ZUw2Z\ΝUw2Ν[[Ν"XFΝΝΝ\ƒ"XFΝΝZ\"XFΝ\["XFΝΝZ["XFΝΝ[\Ν"XFΝΝΝ\["XF\[\\hµ~\\Z[ZZZ[hµ~[[Z[Z[€€€µ‹€€€€€\€0rx$€€$€€\€0rx€€€$€€Z€0rx$€€$€€Z€€rx€€€€€€ZZ\g`m[Z\\\\ZZg`m\Z[\[[€€€`z€€€€€[€‘»¤“€€“€€Z€‘»¤€€€“€€\€‘»¤“€€“€€\€€»¤€€€€€€\FRAME
`_^ae^aa^e]G3wT-[]bde`c[ca]\Z`dbE3wT*]_`dcZ\abace]eZdH3wT,\^`d\]_Z]_ee]`?+03wT-_[_[^Z΅A3wT][λ%λλ΅3wTZλ\bλλ04X40Σλdeλ4X4λ^[λ4X4λa\λ4X4λb[λ4X4λ[[λλλ4X4λλλλλce4X4eec`[^ab«_bZ^\`_`k«cZ\€€€€€€«•€€^€€€€{p€€€€_€€€€{p€€€€]€€€€{p€€€€`€€€€{p€€€€e^]e_Zffo^d^ebb_djfo^[]€€€€€€fs€€Z€€€€Η€€€€\€€€€Η€€€€^€€€€Η€€€€_€€€€Η€€€€\FRAME
†„cpkz‡m}d†teqww{†e„vj‰lbebj”kyww{›Zhnm‘on_lt„ww›f™ƒ—}AOkrnqgww5Y5wwλ~~~λλλwwλλ0λ~~0DFX"΄‹λλ~~FX"΄‚λ5Y5FX"eλ»FX"|}λλFX"bλλλGFX"΄~FX"pr“a›“  ‰’\y|{xk  €€€€€€€€€  €€€€€€€m}€€€€€€€€m}€Z€€€€€€€m}€€€€€€€€m}€„bh–f–›mm_oki{€‚\mm€€€€€€€€€mm€€€€€€€Σ€€€€€€€€Σ€z€€€€€€€Σ€€€€€€€€€Σ€FRAME
–=ΰ<sψS…‘€δωk®™¦#gvη‡2;mΞ°vΏgd¤lω«g³Ι)­2=4Ι½6ν—Τ'εvάώ!ρƒΓψ)3vΒHΐΤt] 0M¥-Iΐλ<<<λλλiκλλλ<<ηλXXλλ<<λXXλ-λλXXλΨλXXλλλλXXλλλλλλXXXX60ΑdΫϊ[#TOτY¶υ§$²Ψβ€€€€€€€€€€Β€€€€€€€€€uu€€€€€€€€€uu€€€€€€€€€uu€€€€€€€€€uu1Ι§iο>ÿ%›ΎDϊªπ;7ωΝlΤ€€€€€€€€€€ϊ€€€€€€€€€°°€€€€€€€€€°°€€€€€€€€€°°€€€€€€€€€°°