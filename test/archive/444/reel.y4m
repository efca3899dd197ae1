YUV4MPEG2 W12 H9 F24000:1001 Ip A32:27 C444 XNOTE=kept
FRAME
wwwwÍwwÍÍwwÍÍXXÍXXÍÍXXÍÍXXÍÍXXÀÀ€€€€€€€€€€ÀÀ€$€€€€€€€€ÀÀ€$€€€€€$€€ÀÀ€$€€€€€$€€jj€$€€€€€€€€jj€$€€€€€$€€jj€$€€€€€$€€jj€$$€€€€€€€jj€€€€€€€€€€YY€€€€€€€€€€YY€“€€€€€€€€YY€“€€€€€“€€YY€“€€€€€“€€ßß€“€€€€€€€€ßß€“€€€€€“€€ßß€“€€€€€“€€ßß€““€€€€€€€ßß€€€€€€€€€€FRAME Ip
Uw2Uw2OUw2ÍUw2Í4X44X4Í4X4Í4X44X4€€€«À•€€€€€€€€€«À•€€€€€€€€a«À•€€€$€€€€€«À•€€€$€€€€uju€€€€€€€€€uju€€€€$€€€€uju€€€€$€€€€uju€€€€€€€€€uju€€€€€€€€€€fYs€€€€€€€€€fYs€€€€€€€€†fYs€€€“€€€€€fYs€€€“€€€€°ß°€€€€€€€€€°ß°€€€€“€€€€°ß°€€€€“€€€€°ß°€€€€€€€€€°ß°€€€€€€€FRAME
3wTë3wTëë3wTZëŠ3wTZãXXëXXëëXXëëëXXXX€€€€€€–À«€€€€€€€€€–À«€€€€€€€€€–À«€€€€€€€€€–À«€€€€€€€€jj€€€€€€€€€€jj€€€€€€€€€€jj€€€€€€€€€€jj€€€€€€€€€€jj€€€€€€€€€€€sYf€€€€€€€€€sYf€€€€€€€€€sYf€€€€€€€€€sYf€€€€€€€€ßß€€€€€€€€€€ßß€€€€€€€€€€ßß€€€€€€€€€€ßß€€€€€€€€€€ßß€€€€€FRAME
wwëwwëëwwëllwwè(~G4X4ël>4X4ë4X4ëëë4X44X4€€€€€€€€€€ÀÀ€€€€€€€€€€ÀÀ€€€€€€€€€€ÀÀ€€€€€€€€€€ÀÀ€€€€€€€uju€€€€€€€€€uju€€€€€€€€€uju€€€€€€€€€uju€€€€€€€€€uju€€€€€€€€€€€€YY€€€€€€€€€€YY€€€€€€€€€€YY€€€€€€€€€€YY€€€€€€€°ß°€€€€€€€€€°ß°€€€€€€€€€°ß°€€€€€€€€€°ß°€€€€€€€€€°ß°€€FRAME
ëëëëë44ëê<<XXë44XXëXXëëëXXXX€€€€€€€€€€€€€€€€€€€€€€€€€€€€€€€€€€€€€€€€€€€€€€€€€€€€€€€€€€jj€€€€€€€€€€jj€€€€€€€€€€jj€€€€€€€€€€jj€€€€€€€€€€jj€€€€€€€€€€€€€€€€€€€€€€€€€€€€€€€€€€€€€€€€€€€€€€€€€€€€€€€€€€ßß€€€€€€€€€€ßß€€€€€€€€€€ßß€€€€€€€€€€ßß€€€€€€€€€€ßß