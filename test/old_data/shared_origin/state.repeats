+yxö"KýL
ï³ˆ./¶ý—;hm¨Op¯ŠÆ‹”}Ù