病人体内存在病毒。
研究生命的软件占用太多内存。
他相信息肉会消失。
她用iPad打印机密文件，这个工程序号码已经消失。
