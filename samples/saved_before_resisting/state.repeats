Œ7lëÕØY¾šßGÝFxMgIePÎj§Sµû¯+¯´µ­é