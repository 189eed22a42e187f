ÎM¾è¤
.é+AM2„ ˜¥ |eé×w#µ†¨¸»Y7±n’