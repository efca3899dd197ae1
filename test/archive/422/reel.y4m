YUV4MPEG2 W15 H10 F24000:1001 Ip A32:27 C422 XNOTE=kept
FRAME
wwZZZZZZZZZZZZwwwwΝwwΝΝΝXXΝΝXXΝXXΝΝXXΝΝXXΝΝΝXXΐmZZZZZZΐ€€€€€€€ΐR€€€€€$ΐR€€$€€$jR€€$€€$jR€€€€€$jR€€$€€$jR€€$€€$jR€€€€€$j€€€€€€€YmZZZZZZY€€€€€€€Y€€€€€“Y€€“€€“ί€€“€€“ί€€€€€“ί€€“€€“ί€€“€€“ί€€€€€“ί€€€€€€€FRAME Ip
\\Z)Uw2C\[Z[\ZZUw2OUw2ΝOUw2ΝΝFX"ΝFX"FX"ΝFX"Ν?FX"ΝFX"\gµ~Z[Z[€€µ‹€€€€€Cµ‹€€€$€Cµ‹$€€$€lr€$€€$€lr€€€€$€lr€$€€$€lr€$€€$€lr€€€€$€xr€€€€€\g`n[[Z[€€`z€€€€€`z€€€“€`z“€€“€¦»€“€€“€¦»€€€€“€¦»€“€€“€¦»€“€€“€¦»€€€€“€¤»€€€€€FRAME
[c\[bZeH3wT,[aa3wTλ3wTλλλHp3wTλλ4X4,λ4X4λ4X4Vλ4X4~λλλλ4X4λλ4X4]a`a«c`€€€€«•€€€€€€«•€€€€€€«•€€€€€p{€€€€€€p{€€€€€€p{€€€€€€p{€€€€€€p{€€€€€€p{€€€`\\hfn^\€€€€fs€€€€€€fs€€€€€€fs€€€€€Η€€€€€€Η€€€€€€Η€€€€€€Η€€€€€€Η€€€€€€Η€€€FRAME
\b‡d}xjd™dpwwwwλwwλλ+Y+Δwwλp~X"XFλp~X"XFλ+Y$"XFλ"XFλλλλ"XFλλ"XF‘ƒZ–`q  €€€€€€  €€€€€€  €€€€€€  €€€€}m€€€€€€}m€€€€€€}m€€€€€€}m€€€€€€}m€€€€€€}m€€|‹hizmm€€€€€€mm€€€€€€mm€€€€€€mm€€€€Σ€€€€€€Σ€€€€€€Σ€€€€€€Σ€€€€€€Σ€€€€€€Σ€€FRAME
K›΄JXΫ%Ϋ#²(Όyλλλλ,άλλ6<6ΛXXλ6<6XXλ,άXXλλXXλλλXXXXfνiXΗ2oά€€€€€€€€€€€€€€€€€€€€€€€€€€€€€€uu€€€€€€uu€€€€€€uu€€€€€€uu€€€€€€uu€€€€€€uu…ΞΏΉ—9€€€€€€€€€€€€€€€€€€€€€€€€€€€€€€°°€€€€€€°°€€€€€€°°€€€€€€°°€€€€€€°°€€€€€€°°