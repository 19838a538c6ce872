word,replacement,cost,note
病人,,3,patient
体内,體內,3,inside the body
体,體,5,
内,內,4,
内存,記憶體,3,computer memory
存,,5,
存在,,2.5,to exist
在,,2,
病毒,,3,virus
研究,,2.5,to study
研究生,,4,graduate student
生命,,3,life
命,,6,
的,,1,
软件,軟體,3,software
占用,佔用,4,to take up
太多,,3,
他,,2,
她,,2,
用,,2.5,
相信,,3,to believe
相,,5,
信息,資訊,3,information
息,,6,
息肉,瘜肉,6,polyp
肉,,4,
会,會,2,
消失,,3.5,
这,這,2,
这个,這個,2,
个,個,3,
工程,,3,project
工,,5,
程序,程式,3,computer program
序号,序號,4,serial number
号,號,4,
号码,號碼,3,number
码,碼,5,
已经,已經,2.5,
打印,列印,3,to print
打印机,印表機,3.5,printer
机,機,5,
机密,機密,4,confidential
密,,6,
文件,,3,document
