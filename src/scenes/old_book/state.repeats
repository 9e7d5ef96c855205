™+28eºšlcç8ÙNKÄ_Ï	êv‹è¨)/¹Géæó»Ój