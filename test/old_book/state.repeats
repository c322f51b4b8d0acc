ë‰ÏCq.)‡ˆºù“_Aí‰:áª[‹ÕVNæzåž¼