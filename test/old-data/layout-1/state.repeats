Åó0¼ˆ÷ûÙþÎÐ`åb‚£Þ¯5Ïñ#ðÖ+õ#þÖ