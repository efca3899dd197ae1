YUV4MPEG2 W15 H10 F24000:1001 Ip A32:27 C422 XNOTE=kept
FRAME
ZZZZZZZZZZZZZZZZZZZZZZZZZZZZZZZZZZZZZZZZZZZZZZZZZZZZZZZZZZZZZZZZZZZZZZZZZZZZZZZZZZZZZZZZZZZZZZZZZZZZZZZZZZZZZZZZZZZZZZZZZZZZZZZZZZZZZZZZZZZZZZZZZZZZZZZZZZZZZZZZZZZZZZZZZZZZZZZZZZZZZZZZZZZZZZZZZZZZZZZZZZZZZZZZZZZZZZZZZZZZZZZZZZZZZZZZZZZZZZZZZZZZZZZZZZZZZZZZZZZZZZZZZZZZZZZZZZZZZZZZZZZZZZZZZZZZZZZZZZZZZZZZZZZZZZFRAME Ip
\\Z[\ƒ\\\[Z[\ZZZ[[[Z[[[\\[\\[ZZ[[\[\[\\\[Z\[[Z\[Z[Z\‚Z\[[ZZ\[ZZ[ZZ[Z[[Z[\\\\Z\\[\\[[Z[ZZ[\[[\\ZZ\Z[‚\\\Z\[[ZZ[ZZZZZ[\\[Z[[ZZ\[\[[\[\\[\Z[[[[ZZ[Z[\„Z[\\ZZ[Z[Z[[ZZ[[[[\ZZ[Z\Z[Z\[Z\[[\[[\[Z\Z\\ZZ\ƒ[Z[[Z\Z\\\\\Z\\Z\\[[Z[[[Z\[Z[[Z\\\\\\Z[\[[Z[\[‚\[\[[\Z\ZZZ\Z\[\ZZ\[Z\Z[ZZ\ZZZ\Z[\ZZ[Z\[Z[[Z\[ƒZ[[[\Z[\\Z[[\Z\\[\[Z[[FRAME
[c\[bZeecd`b[aa^Zb[[eaeZec[]`ec\^[`b`e]_]ebde^]caaeb^Zbe[`eZZ`d^c`_^Z_^e\_[`_]dcc[_a_e^]^]b\d`[b]b]a]\[ZdZ\`b_bcb\eZdbeba\]_dZ_Z_[^_^eZdb\]cae^^ZZ[[c]]a`[e]c`cbdbZ\eaae[^Z`Zdddecb]dee\ca`[cdcbcae\eba_c\a`\^b[e\b```^b\[]\]`d]^\eb]``\\cad^\`\[^`ca[_^\dbZZ[a\e^\]_Z_^d^c_^d_]b`e`_d\[ccdbaeZ_[eZ]Z`eb[_^c]\`d`^\c\\FRAME
\b‡d}xjd™dpna€kx~p•”Œuvt‰aƒwjc•‚l\ce|ffœ{u…[mdpj’pi\„a‚vxz„…`”“r|}‹kd_˜—…‹nb€—x~™Z“–}a‹—ˆ†z|Œ€n˜“š‰xy†˜™…g~f[\]jr•Š[ncg•œ_fu\{dz„jvpf~š—i‘ƒZ–`qyŸgŸZa|{\†gcq‰’œb`”—o]Ÿl„xe’„[ˆm‹_kf‚rdškm‰…™Šlb€Šfxo”b^f‡•ŠŸƒmt”ns}t|‹hiz‰]b‰fšœ‚‰x]‚‰“wru]q”dwŸ›‚e^œhgg—m€i^Ÿ’\v_yˆ‹”v{uep‡–}kxd‡{„„]r`—x‹hFRAME
K›´JXÛ%Û#²(¼y!ş¹vÄUhÚ^f$ş™	”³Æâ‚óvfGªp‘îv ß¢íåîIÎ¥0ÆO2ö˜Çş‚ÈŒğ#Õ~ş,Ûwí½³¬H(*-˜·v…gÉÒC!×C©^|ªÀ4úTaê%N6Wb&‡’”ÒŞ²2:›¸´d ~g(´ÑfíiXÇ2oÜ”a:|À£<rÉ—zg2ËˆÂéÍ›"×¼<uyì;‹‰a,Rª•+á¼”Db·Ü$ó-Cãæsi¸ÏÉòÂ÷5I4’…Î¿¹—9¯„=êĞ¹ËÖ	€ë×Ç9mº$17¥Qñ†DGŒ*hºqSƒ‰úQ!‰8ËŸcÁ‹Så%©§Ó2F¬iÈåb·‹·‚8_Oö°¼